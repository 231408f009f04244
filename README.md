# Living Grading Rubric

An HTTP service where graders revise one rubric while they mark with it. SPEC.md describes it.
