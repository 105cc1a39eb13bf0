// What the stories in this folder share. A story plays a script through the whole program, and
// checks what it prints.
import server/scenarios { CommandResult, run_command }
import ../main { with_tool }

// The start of a script, like `two_campuses` in samples.tests.
pub fn one_campus(teachers: Str = "Ada Ben", rooms: Str = "Hall Lab", node: Str = "rooms") -> Text {
  "node staff teachers {teachers}\nnode {node} rooms {rooms}\n"
}

pub const ann_and_bob = "scheduler ann via staff\nscheduler bob via rooms\n"

pub fn expect_story(input: Str, stdout: Str, options: Str = "") {
  with_tool(() => {
    expect run_command("play - {options}", input: input) == CommandResult { stdout }
  })
}

pub fn expect_bad_script(input: Str, stderr: Str) {
  with_tool(() => {
    expect run_command("play -", input: input) == CommandResult { exit_code: 2, stderr }
  })
}
