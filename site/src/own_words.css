.own-words { --card-width: 13rem }
.own-words li { display: grid; gap: 0.25rem; align-content: start; border-style: dashed; background: none; overflow-wrap: anywhere }
.own-words li.spelled { border-style: solid; background: var(--card) }
.own-words p { margin: 0; line-height: 2.75rem }
.spelling { display: block; width: fit-content; font-size: 1.75rem }
.privacy { display: flex; gap: 0.5rem; align-items: center }

@media (max-width: 40rem) {
  .own-words { --card-width: 10rem }
}
