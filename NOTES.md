# Notes

## Open questions about the spec
- **Has an input changed if it was saved again with the same bytes?** We say yes, since the command
  may have read it halfway through the save. The price is a second run where one might have done.
- **What about variables that the caller didn't name?** The command doesn't get them, from the caller
  or from the daemon. PATH and HOME count as named by everyone.
- **Is a missing input a mistake?** We say no: it's recorded as missing, so that a hook can name a
  config file that a project may not have. So a misspelled input isn't reported.

## Rules that must always hold
1. If I stay to the end, I get the same output bytes and exit status as everyone else who did,
   however late I joined and however slowly I read.
2. I never join a run of another command, folder or variables, or one whose recorded inputs differ
   from the current ones.
3. If the run that I ask for is underway with the same inputs, I join it, and nothing runs twice.
4. Someone else's leaving or timing out never stops my command.
5. When the last caller leaves, the command stops, with everything that it started.
6. I'm never handed a result that was finished before I asked, and none is kept.
7. If I didn't get all of the output, I'm told so, and never given the command's exit status.
