// The rest that a pacemaker needs between stretches. delays.tests has what a late split adds.
import tasks
import server/scenarios
import ../scenes { claim_leg, coach, fit_pacemaker, kilometers, post, with_server }

with scenarios

test "a pacemaker who claims in two groups at once can't be in both" {
  with_server(() => {
    ann = coach("ann")
    kip = fit_pacemaker("kip", ann)
    groups = [post(ann, kilometers(3)).group(), post(ann, kilometers(3, 200)).group()]
    statuses = simulate(
      only: [],
      () => tasks.map_index(2, i => claim_leg(kip, groups[i], 1, 0, 400).status()),
    )
    expect statuses.sorted() == [201, 409]
  })
}
