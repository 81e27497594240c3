import ./samples { flat_plan, hill, relayed_hill }
import ./verdict { assess }

test "the slack is cut and priced at both ends" {
  (slack, run, price) = each((1, 17, 438), (2, 18, 442), (5, 21, 454), (15, 31, 494))
  var plan = flat_plan()
  plan.set_slack(slack)
  expect (plan.office.cable_run(), plan.bar.cable_run(), plan.price()) == (run, run, price)
}

test "a relay gets the slack, whether it's added before or after" {
  var first = relayed_hill(), later = hill()
  first.set_slack(5)
  later.set_slack(5)
  later.add_relay()
  expect first == later and later.price() == 831
  expect later.hop(:office).bar.cable_run() == 21 and later.hop(:bar).office.cable_run() == 21
}

test "a slack that's too much for one mast's cable is given to none" {
  station = each(Station.end(:office), Station.relay, Station.end(:bar))
  var plan = relayed_hill()
  plan.rig_at(station).set_ground_run(80)
  plan.set_slack(4)
  before = copy plan
  var refusal: SlackRefusal? = none
  plan.set_slack(5) catch SlackRefusal(caught) { refusal = caught }
  expect refusal == SlackRefusal { station, reason: :cable_too_long(:mudlark, 91) }
  expect plan == before
}

test "a new slack leaves the whole verdict as it was" (plan: Plan, slack: Slack) {
  var changed = plan
  changed.set_slack(slack) catch SlackRefusal(_) { expect slack > plan.slack() }
  expect assess(changed) == assess(plan)
}
