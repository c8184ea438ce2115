# The network of small.txt. Its link is only down in the tick when the check runs.
link office router
link router switch
link switch web

agent office

check to-web office router switch web
spare to-router office router
spare to-switch office router switch

round
  down router switch until 1
