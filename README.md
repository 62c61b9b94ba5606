# Cooperative mine survey map

A TCP server that joins crews' tunnel measurements into one live map. So far, crews can sign in and upload measurements.
