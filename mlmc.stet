// Estimates the expected outcome of a noise-driven differential equation by multilevel Monte Carlo.

pub module
