// An estimated chance, and how far off it may be.

pub data Estimate { value: F64, standard_error: F64 }
