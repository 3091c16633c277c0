# cadence

A frame scheduler that runs game systems together according to the data they declare.
