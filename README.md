# Through Colored Panes

A picture-guessing contest for two to four players, served over TCP to any line-by-line client.

    stet build
    tmp/main --listen 127.0.0.1:9000
