// Why the office's files can't be audited as they are.

pub type InputFile = permitted | returns | reports | duplicates | excluded

// `row` is a line number in the file. In this program, a "line" is always a line of a tax return.
pub data Refusal { file: InputFile, row: Int, message: Text }
