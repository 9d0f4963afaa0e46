# quantities

A Stet package that multiplies and totals exact quantities through a graph of shared parts.
