# lineup

Cuts a window of readings around each anchor event, lines the windows up at zero and summarizes each
offset.
