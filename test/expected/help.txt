usage: rollers COMMAND
Picks roller weights and a rear spring for a scooter's belt transmission.
  rank FILE  rank the stocked combinations by fuel use
  show FILE  show one combination at every speed
  swap FILE  advise whether changing the fitted parts is worth its price
  example    print a file to start from
  -h, --help
