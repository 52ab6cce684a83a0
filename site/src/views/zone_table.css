.ends { white-space: normal }
.ends span { white-space: nowrap }
