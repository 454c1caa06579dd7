# Studio airtime handover server

A TCP line server that decides which of a radio station's sources is on air.
