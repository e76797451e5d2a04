# Time Travel on Five Tapes

A terminal adventure in which the past is reachable only through five simulated backup tapes.
