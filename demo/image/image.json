{
  "chip": {"blocks": 24, "pages_per_block": 4, "page_size": 64},
  "sections": [
    {"name": "boot", "file": "boot.txt", "copies": 2, "starts": [0], "unbroken": true},
    {"name": "kernel", "file": "kernel.txt", "unbroken": true, "spares": 1},
    {"name": "files", "file": "files.txt", "spares": 2}
  ]
}
