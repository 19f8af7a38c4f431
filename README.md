# Dog runs from beam breaks

A TCP server that scores agility runs from timing gates and a judge's signals. So far it only takes
the club's scoring rules.
