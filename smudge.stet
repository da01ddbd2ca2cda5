// Makes dirty copies of clean records, with an exact answer sheet of what was damaged.

pub module
