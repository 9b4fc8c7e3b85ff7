// Runs the real main, and the real getsubopt, on a fake disk. The tests here are of files that give
// no report. Those of the report are in subjects/, and the plain models that they use in models/.

with main

pub fn run_on(input: [u8]) -> u8 {
  Fs.files["lot.txt"] = copy input
  Env.arguments = ["lot.txt"]
  main()
}

pub const korean_lot = """
  setting 온도: 200~450 ℃
  setting 압력: 5~500 mTorr
  setting 가스: 아르곤 | 질소
  recipe 표준: 온도=350도, 압력=20mTorr, 가스=아르곤
  wafer 시료1 = 표준
  wafer 시료2 = 표준: 온도=773.15K，압력=0.02 Torr
  wafer 시료3 = 표준: 온도=400도, 습도=\u{1b}[2J
  """

test "a line that can't be understood stops the run" {
  expect run_on("setting x: 1 .. 2\nsetting y: 2 .. 1") == 2 and Stdout.out == ""
  expect Log.lines == ["confounds: line 2: the lower limit is above the upper one"]
}

test "an empty file is refused" { expect run_on("") == 2 and Stdout.out == "" }

test "a file with no settings is refused" {
  expect run_on("recipe r\nwafer W1 = r\n") == 2 and Stdout.out == ""
  expect Log.lines == [`confounds: expected at least one line such as "setting temp: 200 .. 450 C"`]
}

test "a missing file is named" {
  Env.arguments = ["missing.txt"]
  expect main() == 2 and Stdout.out == ""
  expect Log.lines == [`confounds: "missing.txt": no such file or folder`]
}

const example: [u8] = embed "../examples/oxide.txt"

test "a damaged file gives a report or an error, and never a panic" (position: u16, new_byte: u8?) {
  var input = concat([example, korean_lot])
  index = Int(position) % input.size
  if new_byte is some(byte) { input[index] = byte } else { input.truncate(index) }
  expect (run_on(input) == 2) == Stdout.out.is_empty()
}
