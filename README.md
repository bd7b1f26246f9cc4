# Dividing the Scanned Box

A web page, written in Stet, for dividing a run of scanned pages into documents. SPEC.md has the brief.

    stet run --watch    # serves it at http://127.0.0.1:8080
    stet test           # checks the code and runs its tests
