# Notes

## Open questions
SPEC.md is a short brief, so these were decided here. The owner may want them otherwise.
- **What is a season?** The 21 days on each side of the date's place in the calendar, in every year.
- **How few checklists are too few?** Under 5 complete outings at the site in that season.
- **What is unusual?** A species that's marked rare or protected, or one that no complete
  checklist has reported within 50 km in that season, although there were 20 or more such outings.
- **Who isn't an ordinary member?** Reviewers and admins. Their suggestions include protected species.
- **Does a complete checklist count if its only bird is protected?** Yes, exactly as an empty one
  does. Leaving it out would change the counts that members see, and so give the bird away.
- **How do people join?** An admin adds each account and hands out its token. There's no sign-up.

## Rules that must always hold
1. Nothing that an ordinary member is told depends on anyone else's sighting of a protected species.
2. Only complete checklists count toward a reporting rate, above the line or below it.
3. An outing counts once, however many people shared it.
4. A site with too few checklists is marked unknown. It's never given a rate, and never suggested.
5. I'm never sent after a bird that's already on my list, and each site that's suggested adds the
   most that any site could to the ones before it.
6. An unusual sighting counts toward no rate until a reviewer who wasn't there has confirmed it.
7. No other member can read or change my checklists or my list.
