// The text of the files that the command's tests read.

// It's `samples.example_plan()`, as inputs.tests checks.
pub const plan_file: Str = embed "../example/plan.json"

pub const header = "worker,date,event,hours\n"

// Returns the example's plan with one more setting, whose value is given in JSON.
pub fn plan_file_with(setting: Str, value: Str) -> Text {
  plan_file.replace(`"vesting":`, "\"{setting}\":{value},\"vesting\":")
}
