# Two offices share a router, which reaches a web server through a switch and a firewall.
link north router
link south router
link router switch
link switch firewall
link firewall web

agent north
agent south

check north-web north router switch firewall web
check south-web south router switch firewall web
check north-south north router south
spare south-switch south router switch

round
  down router switch

round
  down firewall web

# North is cut off, so the agents know different things.
round
  down north router

# A bad firewall rule fails one check, though all of its links work.
round
  block north-web
