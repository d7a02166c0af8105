// Runs the real main on a simulated machine, where the test tree is usually the folder t.
import file_details
import io
import system
import server/scenarios { CommandResult, main_host, run_command, write_file }
import /src/main
import /src/model { Line }

// This is long before the simulated machine's date, which every other file has.
pub const installed_at = 1_000_000_000

pub fn with_files(files: [(Str, Str)], scene: fn()) {
  scenarios.run(main.main, autostart: false, () => {
    for (path, contents) in files {
      write_file(path, contents)
      if path.ends_with(".list") { set_time(path, installed_at) }
    }

    scene()
  })
}

pub fn add_to(path: Str, text: Str) {
  before = scenarios.read_file(path) else panic("it's there")
  write_file(path, "{before}{text}")
}

pub fn add_link(path: Str, target: Str) {
  main_host().run_function(() => {
    file_details.make_symlink(system.any_path(target), system.any_path(path))
  })
}

pub fn make_folder(path: Str) {
  main_host().run_function(() => io.make_folders(system.any_path(path)))
}

pub fn remove(path: Str) {
  main_host().run_function(() => io.remove_tree(system.any_path(path)))
}

pub fn set_mode(path: Str, mode: Int) {
  main_host().run_function(() => file_details.chmod(system.any_path(path), mode))
}

pub fn close_off(path: Str) { set_mode(path, 0) }

pub fn set_time(path: Str, seconds: Int) {
  time = system.FileTime.from_seconds(seconds)
  main_host().run_function(() => file_details.set_times(system.any_path(path), time, time))
}

pub fn expect_report(arguments: Str, exit_code: Int, lines: [Str]) {
  result = run_command(arguments)
  expect result.stdout == lines.map(line => "{line}\n").join("")
  expect result.exit_code == exit_code
}

// `summary` is what follows "surveyed" on standard error.
pub fn expect_counted(arguments: Str, exit_code: Int, summary: Str, lines: [Str]) {
  expect_report(arguments, exit_code, lines)
  expect run_command(arguments).stderr == "surveyed {summary}\n"
}

pub fn expect_trouble(arguments: Str, message: Str) {
  expect run_command(arguments) == CommandResult { exit_code: 2, stderr: "leftovers: {message}\n" }
}

pub fn expect_unknown(arguments: Str, name: Str) {
  expect_trouble("{arguments} --package {name}", "--package {name}: no package has this name")
}

pub fn save_baseline(arguments: Str = "t") {
  expect run_command("{arguments} --save s").exit_code != 2
}

// Leaves out the makers, whose lines are indented.
pub fn read_report(report: Str) -> List<Line> {
  report.lines().filter(line => not line.starts_with(" ")).map(line => {
    (head, detail) = line.cut_text("  (")
    [kind, path] = head.words().list() else panic("a finding begins with its kind and its path")
    model.line_of(kind, path, (detail else "").trim_suffix(")"))
  })
}
