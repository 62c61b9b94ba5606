# Notes

## Open questions
- **Should tunnels that are known to meet still warn?** SPEC.md doesn't say. They do, because a crew can branch off another's tunnel and then dig right beside it. So a shared entrance has a warning that never ends.
- **Which measurement is wrong, when one loop doesn't close?** Often nobody can tell. The likeliest is set aside, and the markers that depend on that guess get a wider margin until the crews measure again. That can raise warnings which turn out to be needless.
- **How good are the instruments?** We assume a standard error of 5 cm for the tape and 1° for the compass and the slope gauge, with no steady bias. A surveyor should confirm that.

## Rules that must always hold
1. An entrance never moves.
2. The same measurements give the same map, in whatever order they were uploaded, and however often.
3. If my tunnel may be within the warning distance of another crew's, allowing for measuring error, we both get the same warning.
4. A small error is spread around its loop. A bad one is set aside, and that never takes a tunnel off the map.
5. A measurement that isn't connected to an entrance is shown as unlocated, and is never given a made-up position.
6. A handheld that has caught up shows the same as one that has just fetched the whole map.
7. An upload that was confirmed is never lost, none is saved in part, and no other crew can change it.
