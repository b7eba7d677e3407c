# Notes

## Open questions
1. **Is a customer told when the recall narrows?** SPEC.md has customers notified "as the recall widens or narrows", and also never "twice about the same units". We read the second as "never the same news twice running". So a customer whose units are cleared gets one release notice. If those units become suspect again, the customer gets a new recall notice, since otherwise their last word would be that faulty devices are safe.
2. **What do the two servers look like?** SPEC.md gives no API, so README.md sets one. Rules 3 and 4 depend on its promises: a server acts once on each message id, and can cancel an id that it hasn't acted on.
3. **Is all of a mixed lot affected?** We say yes. The records have no serial numbers, so a lot that took in any affected unit is recalled whole.
4. **Do two recalls know of each other?** We say no. Each has its own holds and its own reason, so a customer hears once from each recall that covers their units.

## Rules that must always hold
1. Every lot that a suspect lot went into, by however many steps, is put on hold, and no other lot is.
2. Every affected unit is counted exactly once as held, shipped, scrapped or unaccounted for.
3. No customer is notified twice about the same units, unless the news has changed (question 1).
4. Stock is released only when no remaining suspect lot leads to it. The same goes for telling a customer that their units are released.
5. Anything that shipped before its hold landed becomes a notice to its buyer.
6. When the suspect lots change, only the additions and releases are sent.
7. A run that's cut short never passes for a finished one, and the next run finishes its work.
