# Signed quality level relay

A UDP server that tells its neighbors the quality of its clock, in signed messages.
