# Radio Message Relay Board

An HTTP service where amateur radio operators claim messages to carry one hop onward, routed through
the scheduled nets that deliver them soonest.
