# A word, then =, then its parts. A prefix ends with a hyphen, and a suffix begins with one.
# A base, then a colon, says what the base means.
hope
hoping = hope -ing
hopeful = hope -ful
hopefully = hope -ful -ly
unhopeful = un- hope -ful
unhopefully = un- hope -ful -ly
hopeless = hope -less

happy
happiness = happy -ness
unhappy = un- happy
unhappiness = un- happy -ness

# This family is too large for one panel.
mute: to change
mutate = mute -ate
mutated = mute -ate -ed
mutation = mute -ate -ion
mutations = mute -ate -ion -s
permutation = per- mute -ate -ion
permutations = per- mute -ate -ion -s
mutant = mute -ant
mutable = mute -able
immutable = in- mute -able
mutability = mute -able -ity
immutability = in- mute -able -ity

mit: to send
transmitted = trans- mit -ed
transmitter = trans- mit -er
emitted = e- mit -ed
emitter = e- mit -er
transmission = trans- mit -ion
