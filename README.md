# Images Around Bad Blocks

A TCP server that fits a firmware image around each board's bad flash blocks. SPEC.md describes it.

    stet build
    tmp/main --listen 127.0.0.1:9000 --image FOLDER
