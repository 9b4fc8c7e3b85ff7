# PECVD oxide, lot 7
setting temp:     200 .. 450 C
setting pressure: 100 .. 5000 mTorr
setting power:    0 .. 600 W
setting time:     1 .. 900 s
setting carrier:  N2 | He

recipe standard: temp=350C, pressure=900mTorr, power=300W, time=90s, carrier=N2
recipe dense = standard: temp=400C, pressure=1.2Torr

wafer W01 = standard
wafer W02 = standard: power=0.4kW
wafer W03 = standard: time=1.5min, temp=623.15K  # the same as W01
wafer W04 = dense
wafer W05 = dense: carrier=He
wafer W06 = dense: pwoer=400W
