# Dictation error marker

Marks a learner's dictation against accepted answers. SPEC.md has the brief.
