# Mary had a little lamb, over a bass and a plucked middle part.
e\\/ | e==- | d==- | eg=- | e\\/ | e=== | d=/\ | @--.
    G,-C- | G,-D. | C-G,- | C--.
        E.G= | E.C'. | D.G= | E--.
