# Where You Leaned

A TCP server whose players are goats, huddling through a night on Mauritania's ore train.
