// Runs the real main on a simulated machine, with its input files written from scripts.
import server/scenarios { CommandResult, run_command, write_file }
import ./fixtures { capacity_file, demand_file, log_file, plant_file }
import ./main

// With none for `figures`, there is no capacity file.
pub data Inputs { chillers: Str, log: Str, demand: Str, figures: Str? = none }

// Writes the files, and returns the arguments that name them.
pub fn Inputs.write(self) -> Text {
  write_file("plant.csv", plant_file(@chillers))
  write_file("demand.csv", demand_file(@demand))
  write_file("log.csv", log_file(@log))
  files = "--plant plant.csv --demand demand.csv log.csv"
  figures = @figures else return files
  write_file("capacity.csv", capacity_file(figures))
  "{files} --capacity capacity.csv"
}

// The plant file's rows for chillers that have one valve each, and share three pumps.
pub fn alike(count: Size) -> Text {
  List
    .filled_by(count, index => index + 1)
    .map(n => "CH-{n},1000,V-{n},P-1|P-2|P-3,C-{n}")
    .join("\n")
}

// These have no valves or pumps, and CH-4 is twice the size of the others.
pub const bare_chillers = "CH-1,1000,,,C-1\nCH-2,1000,,,C-2\nCH-3,1000,,,C-3\nCH-4,2000,,,C-4"

pub fn on_machine(scene: fn()) { scenarios.run(main.main, autostart: false, scene) }

// Expects the command to succeed, and returns what it printed. A reading stands all day by default.
pub fn Inputs.timeline(self, options: Str = "--hold 24h") -> Text {
  var result = CommandResult {}
  on_machine(() => { result = run_command("{@write()} {options}") })
  expect (result.exit_code, result.stderr) == (0, "")
  result.stdout
}

// The lines about starts, for four chillers with one valve each. CH-1 is running at 08:00.
pub fn start_lines(log: Str, demand: Str) -> List<Text> {
  chillers =
    [1, 2, 3, 4].map(n => "CH-{n},{if n == 4 { 2000 } else { 1000 }},V-{n},P-1|P-2,C-{n}\n")
  Inputs { chillers: chillers.join(""), log: "08:00 C-1 running; {log}", demand }.timeline()
    .lines()
    .filter(line => line.contains("start: ") or line.contains("FAILED START"))
    .map(line => Text(line))
}
