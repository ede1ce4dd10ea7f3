// Predicts the fission-track ages and track lengths of rock samples that are buried and uplifted.
