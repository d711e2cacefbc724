# Readable reference code issuer
A UDP server that issues short codes for reading aloud.

    stet build
    tmp/main --listen 127.0.0.1:7700 --data data

`ISSUE key` gets the reply `CODE code key`, once the code is saved.
`RESOLVE typed` gets `EXACT code typed`, `REPAIRED code typed` or `UNKNOWN typed`.
