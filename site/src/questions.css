form p { margin: 0 }
footer { justify-content: end }
