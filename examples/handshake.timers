# A client resends its hello until the reply comes, and then sends heartbeats.
counter 4294967246  # 50 ticks before the wrap

start reply 90
repeat resend 30
start give_up 200

on reply cancel resend  # It's due on the same tick, but was set later.
on reply cancel give_up
on reply repeat heartbeat 1000

tick 100
jump 2000
