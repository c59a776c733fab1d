# Spectrometer sample queue

A TCP server through which chemists queue tubes for a shared magnetic resonance spectrometer.
