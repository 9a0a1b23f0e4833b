# Mine refuge route planner

A library for a C++ planning tool. It keeps the quickest walk to refuge from every junction of a mine as tunnels are extended and closed. SPEC.md has the brief, and NOTES.md the rules.
