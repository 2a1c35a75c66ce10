“*,” you say, and I look up
I turn “*” over and over
“*,” chalked up by someone
“*,” overheard in passing
trying “*” on my tongue
all day long, that one word, “*”
“*,” called from far away
“*,” in faded pencil
