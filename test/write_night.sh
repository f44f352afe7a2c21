# The scripts source this. It has no #! line, so it isn't run as a test.

# Prints a night's file: write_night FIRST_HOUR HOURS CHANCES. CHANCES is a row's urgent and routine
# chances, and is expanded for each row, so in single quotes it can use $hour and $minute.
write_night() {
  echo time,urgent,routine
  for since_midnight in $(seq "$1" $(($1 + $2 - 1))); do
    hour=$((since_midnight % 24))
    for minute in 00 15 30 45; do eval "echo \"$hour:$minute,$3\""; done
  done
}
