// Which spellings are one place.
import server/scenarios
import ../scenes { at, Camp, coach, kilometers, new_camp, post, with_server }

with scenarios

test "a place is the same however it's capitalized, and the group keeps its start" {
  with_server(() => {
    ann = coach("ann")
    first = post(ann, kilometers(3))
    second = post(ann, kilometers(3), at("06:15"), place: " KAMARINY")
    expect second.group() == first.group()
    expect second.reply.text_at("group.starts_at") == "2027-03-02T06:00:00.000Z"
  })
}

test "a curly apostrophe or extra white space doesn't make another place, but other punctuation does" {
  with_server(() => {
    Camp { ann, bob, .. } = new_camp()
    group = post(ann, kilometers(1), place: "St Patrick’s").group()
    for place in ["St Patrick's", "ST  PATRICK'S", "St\u{a0}Patrick‘s"] {
      expect post(bob, kilometers(1), place: place).group() == group
    }

    expect ann.get(group).int_at("workouts.size") == 4
    expect ann.get(group).text_at("place") == "St Patrick’s"
    for place in ["St. Patrick's", "StPatrick's"] { _ = post(bob, kilometers(1), place: place) }
    expect ann.get("/groups").int_at("items.size") == 3
  })
}
