import ./ladder { Sample }

// A sample whose path ended where all the others did.
pub fn worth(value: F64) -> Sample<1> { Sample { value, end: [0.0] } }
