# Sip and Puff Decoder
Turns a mouth tube's pressure samples into game button presses. It's a library for a C daemon.
