// What the tests of several modules share. `Files` is the one way to set up a batch: `batch()`
// reads it, and `run_on` in main.tests gives it to the command.
import ./input
import ./money { Amount }
import ./permitted { Table }
import ./placement { Filing, Income }
import ./records { Batch }
import ./refusal { InputFile }

// The rows of each file, below its header. An optional file that's none isn't given at all.
// `headers` are for files whose columns aren't the usual ones.
pub data Files {
  permitted: List<Text> = ["salary,wages", "fees,business", "fees,other", "card,business"],
  returns: List<Text> = [],
  reports: List<Text> = [],
  duplicates: List<Text>? = none,
  excluded: List<Text>? = none,
  headers: List<(InputFile, Text)> = [],
}

// A wider table than the one above. It's the one in example/.
pub const example_table: List<Text> = [
  "salary,wages", "fees,business", "fees,other", "card,business", "card,rents", "rent,rents",
  "interest,interest",
]

// The columns that a file has to have.
pub table header(file: InputFile) -> Str {
  :permitted  => "category,line"
  :returns    => "return,line,amount"
  :reports    => "report,return,payer,category,amount,corrects"
  :duplicates => "report,also_in,amount,document"
  :excluded   => "report,reason"
}

// The same, followed by the optional ones.
pub fn full_header(file: InputFile) -> Text {
  header(file) + match file {
    :duplicates => ",payment"
    :excluded => ",amount,return"
    :permitted | :returns | :reports => ""
  }
}

// A file has its optional columns if its first row has cells for them.
pub fn Files.text(self, file: InputFile) -> Text? {
  rows = match file {
    :permitted => @permitted
    :returns => @returns
    :reports => @reports
    :duplicates => try @duplicates
    :excluded => try @excluded
  }

  is_full = rows.first() is some(row) and row.count(",") == full_header(file).count(",")
  usual: Text = if is_full { full_header(file) } else { header(file) }
  "{@headers.first_where(given => given.0 == file)?.1 else usual}\n{rows.join("\n")}"
}

pub fn Files.batch(self) -> Batch {
  texts = InputFile.all.map(file => @text(file) else header(file))
  Batch {
    office: input.read_table(texts[0]),
    returns: input.read_returns(texts[1]),
    reports: input.read_reports(texts[2]),
    duplicates: input.read_duplicates(texts[3]),
    exclusions: input.read_exclusions(texts[4]),
  }
}

pub fn sample_table() -> Table {
  (Files {}.batch() catch e { panic("the table is valid: {e.message}") }).office
}

pub fn filing_of(reports: [(Str, Amount)], declared: [(Str, Amount)]) -> Filing {
  Filing {
    reports: reports.map(((category, amount)) => Income { category, amount }),
    declared: Map.of(declared, ((line, amount)) => (Text(line), amount)),
  }
}
