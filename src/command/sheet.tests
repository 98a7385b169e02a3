// A test of the command compares all that's printed with a file in sheets/. It then picks out the
// figures that show its rule, so that a reader needn't open that file.
import server/scenarios { CommandResult }
import ../main { run_march }

const saved_files = embed "sheets/"

pub fn saved(name: Str) -> Text {
  file = saved_files.first_where(file => file.0 == name) else panic("it should be in sheets/")
  file.1.utf8_lossy()
}

// What's printed for one march.
pub type Sheet { text: Text }

pub fn printed_sheets(chart: Str, file: Str, exit_code: Int, args: Str = "") -> List<Sheet> {
  stdout = saved(file)
  expect run_march(args, chart) == CommandResult { exit_code, stdout }
  stdout.split_text("\n\n\n").map(text => Sheet { text })
}

// The same, for a chart of one march.
pub fn printed_sheet(chart: Str, file: Str, exit_code: Int, args: Str = "") -> Sheet {
  [sheet] = printed_sheets(chart, file, exit_code, args) else panic("there should be one march")
  sheet
}

// The cells of the row that begins with this label, after the label.
pub fn Sheet.row(self, label: Str) -> List<Text> {
  line = @text.lines().first_where(line => line.trim().starts_with("{label}  "))
    else panic("the sheet should have that row")
  line.trim()
    .trim_prefix(label)
    .split_text("  ")
    .map(cell => "{cell.trim()}")
    .filter(cell => not cell.is_empty())
}

pub fn Sheet.stride(self, player: Str) -> Text { @row(player)[3] }

pub fn Sheet.notes(self, player: Str) -> Text { @row(player).get(4) else "" }

// The lines that list the near collisions that are left.
pub fn Sheet.near_collisions(self) -> List<Text> {
  @text.lines().filter(line => line.contains(" apart at count ")).map(line => "{line.trim()}")
}
