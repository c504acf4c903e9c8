# mlmc

A Stet package that estimates the expected outcome of a noise-driven differential equation by multilevel Monte Carlo.
