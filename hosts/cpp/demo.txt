The mine as drawn
  North refuge: refuge here
  Workshop: take the upper decline, 140 s
  Level 5 junction: take the south access, 200 s
  South refuge: refuge here
  Ore drive: take the crosscut, 260 s
  Stope 12: take the stope access, 330 s
  ! Stope 12 has one way out for its crew of 6, by the stope access
  ! A blockage at the crosscut would trap 6 people
  ! A blockage at the stope access would trap 6 people
  ! A blockage at the Level 5 junction would trap 6 people
  ! A blockage at the Ore drive would trap 6 people
If the upper decline were closed
  Change the sign at Workshop: take the upper decline -> take the lower decline
  ! South refuge holds 8, but 10 would walk there
  ! Workshop has one way out for its crew of 4, by the lower decline
  ! Stope 12 has one way out for its crew of 6, by the stope access
  ! A blockage at the lower decline would trap 4 people
  ! A blockage at the south access would trap 10 people
  ! A blockage at the crosscut would trap 6 people
  ! A blockage at the stope access would trap 6 people
  ! A blockage at the Level 5 junction would trap 10 people
  ! A blockage at the Ore drive would trap 6 people
With a ladderway from Stope 12 up to the workshop
  Change the sign at Stope 12: take the stope access -> take the escape ladderway
