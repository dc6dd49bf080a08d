// Who may post a workout, and what they may post.
import server/scenarios { anonymous }
import ../scenes { at, coach, join, kilometers, over, pacemaker, post, refusal, with_server }

with scenarios

test "a workout that can't be run is refused" {
  with_server(() => {
    ann = coach("ann")
    bad = [
      post(ann, kilometers(3), at("06:00", "2027-02-28")),
      post(ann, kilometers(3), at("06:00", "9999-12-31")),
      post(ann, kilometers(3), athlete: " "),
      post(ann, kilometers(3, pace: 0)),
      post(ann, over([0, 0, 0])),
      post(ann, over([40_000, 40_000, 40_000])),
      post(ann, []),
    ]

    for posted in bad { expect posted.reply.status() == 400 }
  })
}

test "only coaches post, and only the camp reads" {
  with_server(() => {
    (ann, kip, stranger) = (coach("ann"), pacemaker("kip"), join("stranger"))
    expect refusal(post(kip, kilometers(3)).reply) == "403 not_a_coach"
    path = post(ann, kilometers(3)).group()
    expect kip.get(path).status() == 200
    expect refusal(stranger.get(path)) == "403 not_enrolled"
    expect anonymous().get(path).status() == 401
  })
}
