import ./fixtures { geese, no_geese }

fn Record.say(edit self, speaker: Speaker, listener: Resident, belief: Belief) {
  @add(Conversation { day: 1, hour: :morning, speaker, listener, belief })
}

fn Record.repeat(edit self, from: Resident, to: Resident) {
  belief = @belief(from)
  speaker = @witness(from, belief) else panic("the speaker has heard nothing")
  @say(speaker, to, belief)
}

test "nobody starts with anything to pass on" {
  record = Record.new()
  who = each(Resident.all)
  expect record.belief(who) == :unconvinced and record.trail(who).is_empty()
  expect record.witness(who, geese) is none
}

test "a new belief replaces the old one" {
  var record = Record.new()
  record.say(:paper, :agnes, geese)
  record.say(:clerk, :agnes, no_geese)
  expect record.belief(:agnes) == no_geese and record.witness(:agnes, geese) is none
  expect record.trail(:agnes).map(talk => talk.speaker) == [:clerk]
}

test "a trail outlives a teller's change of mind, and can pass through one person twice" {
  var record = Record.new()
  record.say(:paper, :agnes, geese)
  record.repeat(:agnes, :basil)
  record.say(:clerk, :agnes, no_geese)
  expect record.trail(:basil).map(talk => talk.speaker) == [:friend(:agnes, 0), :paper]

  record.repeat(:basil, :agnes)
  expect record.trail(:agnes).map(talk => talk.listener) == [:agnes, :basil, :agnes]
}
