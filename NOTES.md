# Notes

## Open questions about the spec
- **What does a download of unknown size cost?** A web shortcut doesn't say, and the survey never
  goes online to ask. It's charged a guess, which the report marks and the user can set.
- **What if an early lesson doesn't fit the allowance?** It gets nothing, since part of a lesson
  completes no lesson, and the later lessons may use what's left.
- **Is a file that's only partly stored a placeholder?** It's taken for one. So a real file that's
  sparse, or on a disk that reports compressed sizes (ZFS), is listed as something to fetch. The
  other mistake would start a download, or leave the pupil without the lesson.

## Rules that must always hold
1. The survey never opens or reads a file that it suspects is a hollow placeholder.
2. A lesson is called ready only when every chain of stand-ins in it ends at real local data.
3. A file that several lessons need is listed once, and charged to the allowance once.
4. The list never costs more than the allowance.
5. Fetching the list completes every lesson that it says it will, and nothing else is on it.
6. No lesson misses out because the allowance went to a later one.
7. The survey changes no file, and never goes online.
