// All that the commands print for generated networks, compared with the model or with each other.
import server/scenarios { CommandResult, run_command }
import ../main { with_tool }
import ../model/arithmetic { Number, number, read_number }
import ../model/generators {
  Amount, LinkIndex, Sketch, at_night, random_crowd, random_market, random_mesh, random_plan,
  with_twins,
}
import ../model/model { Plan }
import ../model/model_output

fn expect_as_in_model(plan: Plan, link: Int, capacity: Number) {
  expect run_command("rates -", input: plan.file()) == model_output.rates(plan)
  expect run_command("upgrade - l{link} {capacity}", input: plan.file())
    == model_output.upgrade(plan, link, capacity)
}

fn expect_settings_as_in_model(plan: Plan, steps: [Number]) {
  with_tool(() => {
    for step in steps {
      expect run_command("policers - {step}", input: plan.file())
        == model_output.policers(plan, step)
    }
  })
}

// The words of a survey's row, read from nothing but what `fail` printed.
fn row_from_failure(name: Str, printout: CommandResult, plan: Plan) -> Text {
  lines = printout.stdout.lines() + printout.stderr.lines()
  lost = lines.count(line => line.contains("loses its guarantee"))
  if printout.exit_code == 1 {
    links = lines.filter_map(
      line => (try line.strip_prefix("fairshare: guarantees overload ")).cut(':').0
    )

    // Here `fail` doesn't say how many flows are cut off.
    at = name[1..].to_int() else panic("a model's names are numbered")
    down: List<Int> = if name.starts_with("g") { plan.groups[at] } else { [at] }
    return "{name} {plan.cut_off(down).size} {lost} - - {links.join(", ")}"
  }

  var drops = number(0)
  for line in lines.filter(line => line.contains("  loses  ") or line.contains("  cut off  ")) {
    exact = line.words().list().last_items(3)
    drops = drops.plus(read_number(exact[0]).minus(read_number(exact[2])))
  }

  counts = lines[2].words().list()
  "{name} {counts[5]} {lost} {counts[3]} {drops.decimal()} none"
}

test "all that is printed for a small network matches the model" (
  sketch: Sketch,
  link: LinkIndex,
  capacity: Amount,
) with scenarios {
  with_tool(() => expect_as_in_model(sketch.plan(), link, number(capacity)))
}

// A proposal at a handover's capacity is a tie, which random capacities would seldom hit.
test "all that is printed for a busy network matches the model" with scenarios {
  set_time_limit(120s)
  plan = random_plan(u64(each(0..30)))
  today = plan.capacities[0]
  ties = model_output.handovers(plan, 0).map(handover => handover.capacity)
  with_tool(() => {
    for capacity in [today.times(number(1, 3)), today.times(number(3, 2))] + ties.last_items(2) {
      expect_as_in_model(plan, 0, capacity)
      expect_as_in_model(plan.with_capacity(0, capacity), 0, today)
    }
  })
}

// Raised handovers are only listed if today's capacity is below what the guarantees need.
test "all that is printed for a network with idle guarantees matches the model" with scenarios {
  set_time_limit(120s)
  plan = at_night(random_plan(u64(each(0..20))), number(each(1, 3), 3))
  (today, needed) = (plan.capacities[0], plan.guaranteed(0))
  with_tool(() => {
    expect_as_in_model(plan, 0, needed)
    expect_as_in_model(plan.with_capacity(0, needed.times(number(9, 10))), 0, today)
  })
}

test "all that is printed for a network full of ties matches the model" with scenarios {
  plan = with_twins(random_plan(u64(each(0..15))))
  with_tool(() => expect_as_in_model(plan, 0, plan.capacities[0].times(number(2))))
}

test "all that is printed for a failure in a small network matches the model" (
  sketch: Sketch,
  first: LinkIndex,
  second: LinkIndex,
) with scenarios {
  plan = sketch.plan()
  with_tool(() => {
    expect run_command("fail - l{first} l{second}", input: plan.file())
      == model_output.failure(plan, [first, second])
  })
}

test "all that is printed for a failure in a mesh matches the model" with scenarios {
  set_time_limit(120s)
  plan = random_mesh(u64(each(0..80)))
  with_tool(() => {
    expect run_command("fail - l0", input: plan.file()) == model_output.failure(plan, [0])
    expect run_command("fail - g1 l2", input: plan.file())
      == model_output.failure(plan, plan.groups[1] + [2])
  })
}

test "the settings for a small network match the model" (sketch: Sketch) with scenarios {
  expect_settings_as_in_model(sketch.plan(), [number(1, 4), number(2, 3)])
}

test "the settings for a busy network match the model" with scenarios {
  set_time_limit(120s)
  expect_settings_as_in_model(random_plan(u64(each(0..30))), [number(1, 3), number(2)])
}

test "the settings for a mesh match the model" with scenarios {
  set_time_limit(120s)
  expect_settings_as_in_model(random_mesh(u64(each(0..100))), [number(1, 3), number(1)])
}

test "the settings for a crowd of small guarantees match the model" with scenarios {
  set_time_limit(120s)
  expect_settings_as_in_model(random_crowd(u64(each(0..40))), [number(1)])
}

test "the settings for shops in such a crowd match the model" with scenarios {
  set_time_limit(120s)
  expect_settings_as_in_model(random_market(u64(each(0..40))), [number(1)])
}

test "a survey of a small network matches the model" (sketch: Sketch) with scenarios {
  plan = sketch.plan()
  with_tool(() => {
    expect run_command("survey -", input: plan.file()) == model_output.survey(plan)
  })
}

test "a survey of a mesh matches the model" with scenarios {
  set_time_limit(120s)
  plan = random_mesh(u64(each(0..80)))
  with_tool(() => {
    expect run_command("survey -", input: plan.file()) == model_output.survey(plan)
  })
}

test "each row of a survey agrees with fail for that name" with scenarios {
  set_time_limit(120s)
  plan = random_mesh(u64(each(100..130)))
  with_tool(() => {
    surveyed = run_command("survey -", input: plan.file())
    rows = surveyed.stdout.lines()[1..]
    expect rows.size == plan.capacities.size + plan.groups.size

    var all_are_safe = true
    for row in rows {
      words = row.words().list()
      failed = run_command("fail - {words[0]}", input: plan.file())
      expect words.join(" ") == row_from_failure(words[0], failed, plan)
      if failed.exit_code != 0 { all_are_safe = false }
    }

    expect surveyed.exit_code == if all_are_safe { 0 } else { 4 }
  })
}
