ŒEyAc»:ŠKå±xÌÿz†“–/‚³z}xÙ‹_b÷