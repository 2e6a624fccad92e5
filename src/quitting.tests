// When `q` asks first.
import unix { FakeProcess }
import extra/term_ui as ui
import ./desks {
  Desk, disk_with_sample, down, escape, quits, sample_bridge, sample_desk, saved, screen_after,
}
import ./plan { Plan }
import ./storage
import ./towns { ravine_town }

with Fs, Disk, FileInfo, FileControl = disk_with_sample(), Process = FakeProcess.new()

test "q asks first if work would be lost" {
  expect quits("q") and quits(".uq") and quits(".qy") and quits(".qsa\rq")
  expect not quits(".qq") and not quits(".sb\r.q")
}

test "work that a full disk refused is still unsaved" {
  Fs.free_bytes = 0
  expect screen_after(".sa\r").contains("Can't save")
  expect not quits(".sa\r{escape}q")
}

test "q asks about work that r put aside, and u brings it back" {
  var desk = sample_desk()
  box = desk.press("{sample_bridge}rq")
  expect not desk.session.has_quit()
  expect box.contains("Earlier work isn't saved") and box.contains("u brings it back")
  expect box.contains("y quit anyway") and box.contains("close") and not box.contains("s save")
  expect desk.press("s") == box
  expect desk.press("{escape}u").contains("Gain +665")
  desk.press("sx\rq")
  expect desk.session.has_quit()
}

test "q asks about work that was put aside, even if the proposal on the map is saved" {
  var desk = sample_desk()
  keys = each("sx\r{sample_bridge}o\r", "{sample_bridge}r/K8\rasx\r")
  expect desk.press("{keys}q").contains("Earlier work isn't saved") and not desk.session.has_quit()
  desk.press("y")
  expect desk.session.has_quit()
}

test "q asks about the proposal on the map first, and then about earlier work" {
  var desk = sample_desk()
  expect desk.press("{sample_bridge}r/K8\raq").contains("This proposal isn't saved")
  expect desk.press("sx\r").contains("Saved in proposals/x") and not desk.session.has_quit()
  expect desk.press("q").contains("Earlier work isn't saved")
  expect desk.press("{escape}uu").contains("Gain +665")
}

test "q asks if just the stops' order differs from today's" {
  var desk = sample_desk()
  expect desk.press("/F4\rxa").contains(each("Added Mercado.", "5 Mercado 760", "Gain 0", "Lose 0"))
  expect desk.press("q").contains("This proposal isn't saved") and not desk.session.has_quit()
}

test "q doesn't ask about work that was erased, undone or saved" {
  var desk = sample_desk()
  desk.press(
    "{sample_bridge}{each("e", "u", "ruu", "sx\rr", "sx\r/K8\rasy\ro\r", "sx\r/K8\rasy\ru")}q"
  )
  expect desk.session.has_quit()
}

// ## Generated sessions

type Chore = slide_on | slide_back | mark | undo | reset | save | open(row: u8)

// What a planner has done since the program started. `history` has what each `u` would bring back,
// and whether `r` or opening took that away.
data Diary { history: List<(Plan, Bool)> = [], kept: List<Plan> }

fn Diary.follow(edit self, edit desk: Desk, chore: Chore) {
  (before, saves) = (desk.app.survey.plan, storage.proposal_names("map").size)
  desk.press(match chore {
    :slide_on => "."
    :slide_back => ","
    :mark => "m"
    :undo => "u"
    :reset => "r"
    :save => "s{saves}\r"
    :open(row) => "o{down.repeat(row % saves)}\r"
  })

  after = desk.app.survey.plan
  match chore {
    :slide_on | :slide_back | :mark => if after != before { @history.push((before, false)) }
    :undo => expect after == (@history.pop().map(((plan, _)) => plan) else before)
    :reset | :open(_) => @history.push((before, true))
    :save => {}
  }

  if chore is :save | :open(_) { @kept.push(after) }
}

test "whatever was done, q asks exactly when it would drop an unsaved proposal" (
  chores: [Chore; 10],
) {
  run_as_written()           // Failed saves have their own test.
  _ = screen_after(".s0\r")  // This was saved in an earlier session.
  var desk = Desk.new(), diary = Diary { kept: [Plan.today(ravine_town())] }
  for chore in chores {
    diary.follow(edit desk, chore)
    is_on_map = not diary.kept.has(desk.app.survey.plan)
    is_aside = diary.history.any(((plan, was_taken)) => was_taken and not diary.kept.has(plan))

    var quitter = Desk { app: desk.app, session: ui.Session.new((80, 24)) }
    box = quitter.press("q")
    expect quitter.session.has_quit() == not (is_on_map or is_aside)
    expect box.contains("This proposal isn't saved") == is_on_map
    expect box.contains("Earlier work isn't saved") == (is_aside and not is_on_map)
  }
}
