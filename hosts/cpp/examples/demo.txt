The mine as drawn
  North refuge: refuge here
  Workshop: take the upper decline, 140 s
  Level 5 junction: take the south access, 200 s
  South refuge: refuge here
  Ore drive: take the crosscut, 260 s
  Stope 12: take the stope access, 330 s
  ! Stope 12 has one way out for its crew of 6, by the stope access
  ! A blockage at the crosscut would trap 6 people
  ! A blockage at the stope access would trap 6 people
  ! A blockage at the Level 5 junction would trap 6 people
  ! A blockage at the Ore drive would trap 6 people
If the upper decline were closed
  Change the sign at Workshop: take the upper decline -> take the lower decline
  ! South refuge holds 8, but 10 would walk there
  ! Workshop has one way out for its crew of 4, by the lower decline
  ! Stope 12 has one way out for its crew of 6, by the stope access
  ! A blockage at the lower decline would trap 4 people
  ! A blockage at the south access would trap 10 people
  ! A blockage at the crosscut would trap 6 people
  ! A blockage at the stope access would trap 6 people
  ! A blockage at the Level 5 junction would trap 10 people
  ! A blockage at the Ore drive would trap 6 people
With a ladderway from Stope 12 up to the workshop
  Change the sign at Stope 12: take the stope access -> take the escape ladderway
With self-rescuers that last 400 s
  ! Stope 12 has air for 400 s, but a blockage at the upper decline would make its walk 470 s
  ! 6 people are at risk
A briefing for Stope 12
  If the upper decline is blocked, turn at the Workshop
  Take the lower decline
  Take the south access
  Reach South refuge after 470 s in all
If they only lasted 250 s
  ! Ore drive is 260 s from refuge, with air for 250 s
  ! Stope 12 is 290 s from refuge, with air for 250 s
  ! 6 people are out of range
  ! Workshop has air for 250 s, but a blockage at the upper decline would make its walk 320 s
  ! 4 people are at risk
With sets that last 600 s at Stope 12
With a turn-off 40% of the way along the crosscut
  Change the sign at Ore drive: take the crosscut -> take the inner crosscut
  Change the sign at East turn-off: no sign -> take the crosscut
With a new drive from there
  Change the sign at East heading: no sign -> take the east drive
  North refuge: refuge here
  Workshop: take the upper decline, 140 s
  Level 5 junction: take the south access, 200 s
  South refuge: refuge here
  Ore drive: take the inner crosscut, 260 s
  Stope 12: take the escape ladderway, 290 s
  East turn-off: take the crosscut, 224 s
  East heading: take the east drive, 254 s
A briefing for East heading, with the east drive closed
  ! No briefing, which isn't an all-clear: the crew may be cut off or have one way out
