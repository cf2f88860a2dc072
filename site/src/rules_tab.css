/* On a phone the table pulls in the margins of a row's buttons, which would make these overlap. */
button.icon { margin-inline: 0 }
