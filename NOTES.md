# Notes

## Open questions
- **Is a folder passed over when an older one is stamped ahead of it?** Here it is: any stamp on
  another folder counts, once this one is in the tray. So a desk that takes the oldest first, but
  never finishes its pile, shows much time passed over.
- **Do nights and weekends count?** Here they do, since the applicant waits through them, and the
  scans don't give opening hours.

## Rules that must always hold
1. The parts of a folder's wait add up to its whole wait in minutes, and none is negative.
2. A folder is passed over only if it was already in the tray when another was stamped.
3. A desk's habit is named only when its piles offered enough real choices.
4. Every stamp belongs to exactly one sitting, and only a long pause ends a sitting.
5. A wait is blamed on just missing a sitting only if that sitting had just ended.
6. The order of the rows in the file never changes a finding.
7. No folder is left out of the figures without my being told.
