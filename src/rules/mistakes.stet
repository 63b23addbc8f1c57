// What the readers of rules files and of dockets both report.
pub module

// Something that's wrong in an input file. Lines are counted from 1.
pub data Mistake { line: Int, reason: Text }
