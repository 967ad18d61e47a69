import ../rules/helpers { say }

test gap {
  say("soup inside bed") => "what fills the bed"
  say("cat inside cup")  => "where to keep the cat"
  say("cup bigger you")  => "which is bigger, the cup or you"
  say("room warmer you") => "which is warmer, the room or you"
  say("you fears host")  => "what the host means to you"
}
