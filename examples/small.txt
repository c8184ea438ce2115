# An office reaches its web server through a router and a switch.
link office router
link router switch
link switch web

agent office

check to-web office router switch web
spare to-router office router
spare to-switch office router switch

round
  down router switch
